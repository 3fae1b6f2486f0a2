.whole-file { --code-min-height: 6rem; --code-max-height: 15rem }
header { display: flex; flex-wrap: wrap; gap: 0.5rem 2rem; align-items: start }
header p { flex: 1 1 18rem }
