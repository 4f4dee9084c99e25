.row-link { display: inline-flex; gap: .6rem; align-items: center; --picture-size: 1.75rem }
