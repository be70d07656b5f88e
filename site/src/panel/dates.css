.period { display: grid; gap: 0.35rem; grid-template-columns: repeat(auto-fit, minmax(6.3rem, 1fr)) }
.period label { gap: 0.15rem; font-size: 0.8rem }
select { width: 100%; min-width: 0 }
