<style>
  body { margin: 2rem; font: 1rem/1.4 system-ui, sans-serif; color: #e8e6e3; background: #1b1b1d; }
  a { color: #9cc7f5; }
  nav a { margin-right: 1rem; }
  ul { line-height: 1.9; }
  ol { display: grid; grid-template-columns: repeat(auto-fill, minmax(16rem, 1fr)); gap: 1.5rem; padding: 0; list-style: none; }
  img, .tile { display: grid; place-content: center; width: 100%; aspect-ratio: 3 / 2; object-fit: contain; background: #29292c; }
  ol p { margin: 0.3rem 0 0; white-space: pre-line; overflow-wrap: anywhere; }
  small { color: #a5a29d; }
  .notice { color: #f0c674; }
</style>
