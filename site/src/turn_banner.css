.order { display: flex; flex-wrap: wrap; gap: .3rem; margin: 0; padding: 0; list-style: none }
.order li { display: flex; gap: .35rem; align-items: center; margin: 0; padding: .15rem .6rem .15rem .15rem; border-radius: 2rem; font-size: .85rem }
.order li:first-child { background: var(--card); box-shadow: 0 0 0 2px var(--primary); font-weight: 600 }
.name { max-width: 6rem; overflow: hidden; text-overflow: ellipsis; white-space: nowrap }
