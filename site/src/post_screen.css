.replies { --gap: 0.75rem; margin-inline-start: clamp(0.75rem, 4vw, 2.5rem) }
.hint:empty { position: absolute }
.hint .alert { flex-wrap: wrap; align-items: center }
.hint p.alert { flex-wrap: nowrap }
