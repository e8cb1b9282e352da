.chain { margin-bottom: .25rem; padding: .35rem .5rem; border-radius: .4rem; background: var(--muted); color: var(--foreground) }
.chain .track { height: 20px }
.chain .bar { border-radius: 0; scroll-margin-block: .5rem }
.chain .bar:focus-visible { z-index: 1; outline: 2px solid var(--foreground); outline-offset: 0 }
