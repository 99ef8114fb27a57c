.member { max-width: 11rem; overflow: hidden; text-overflow: ellipsis; white-space: nowrap; }
