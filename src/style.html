<style>
  body { font: 16px/1.4 system-ui, sans-serif; max-width: 72rem; margin: 2rem auto; padding: 0 1rem; }
  h2 { border-left: .4rem solid seagreen; padding-left: .6rem; margin-top: 2.5rem; }
  h2.attention { border-color: darkorange; }
  mark { padding: 0 .4rem; }
  .cards, .scan { display: grid; grid-template-columns: repeat(3, minmax(0, 1fr)); gap: .75rem; }
  .scans { display: grid; grid-template-columns: repeat(auto-fill, minmax(20rem, 1fr)); gap: 2rem; }
  .card { border: 1px solid #bbb; border-radius: .4rem; padding: .6rem; }
  .card p { margin: 0 0 .4rem; overflow-wrap: anywhere; }
  .pair { display: grid; grid-template-columns: repeat(2, minmax(0, 1fr)); gap: .5rem; }
  figure { margin: 0; }
  figcaption { font-size: .8rem; color: #555; text-align: center; overflow-wrap: anywhere; }
  img, .blank { width: 100%; aspect-ratio: 5 / 7; object-fit: contain; background: #eee; }
  .blank { display: grid; place-items: center; color: #555; }
</style>
