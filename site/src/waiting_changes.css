.change { padding-block: 0.75rem }
.change p { flex: 1 1 14rem }
