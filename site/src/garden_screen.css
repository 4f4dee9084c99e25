.row-link { display: flex; gap: .6rem; align-items: center; --picture-size: 1.75rem }
