.brand :global(.melon) { width: 2rem; height: 1rem }
.account { flex-wrap: nowrap }
.account a { display: flex; align-items: center; gap: 0.5rem; min-width: 0; color: inherit; text-decoration: none }
.account .wide-only { overflow: hidden; text-overflow: ellipsis; white-space: nowrap }
