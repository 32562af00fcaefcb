.names {
  display: grid; grid-template-columns: repeat(auto-fill, minmax(14rem, 1fr)); gap: .75rem;
  padding: 0; list-style: none;
}
.names li { display: flex; align-items: center; gap: .6rem; margin: 0 }
