.roomy { width: min(38rem, 100% - 2rem); max-width: none }
.pair { grid-template-columns: repeat(auto-fit, minmax(13rem, 1fr)); row-gap: 0.7rem }

.limit-fields { display: grid; grid-template-columns: auto 1fr 1fr; gap: 0.4rem 0.8rem; align-items: baseline }
.limit-fields input { width: 100% }
