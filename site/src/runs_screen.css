.row-link { font-weight: 600 }
