.prompt { padding-block: 0.75rem }
.prompt p { flex: 1 1 14rem }
.archive { --gap: 0.5rem 1.25rem }
