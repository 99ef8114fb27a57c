.member { max-width: 11rem; overflow: hidden; text-overflow: ellipsis; white-space: nowrap; }

@media (max-width: 40rem) {
  .member { max-width: 4.5rem; }
}
