.replies { --gap: 0.75rem; margin-inline-start: clamp(0.75rem, 4vw, 2.5rem) }
.starter { border-radius: 2rem; font-weight: 400 }
label { font-size: 1.05rem; font-weight: 700 }
textarea { min-height: 6rem; font-size: 1.1rem; font-weight: 400 }
.hint:empty { position: absolute }
.hint .alert { flex-wrap: wrap; align-items: center }
.hint p.alert { flex-wrap: nowrap }
