import ./views/fairway { Fairway }

view Page() {
  <main><Fairway/></main>
}
