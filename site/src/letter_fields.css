.starter { border-radius: 2rem; font-weight: 400 }
label { font-size: 1.05rem; font-weight: 700 }
textarea { min-height: 6rem; font-size: 1.1rem; font-weight: 400 }
