.picker { --gap: 0.4rem }
