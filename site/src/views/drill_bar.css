.drills { display: flex; flex-wrap: wrap; align-items: center; gap: .4rem .8rem; margin-bottom: .3rem; padding-block: .45rem; background: #fff6d8; border-color: #e6cd7e }
.drills h2 { margin-right: auto; font-size: 1.5rem; overflow-wrap: anywhere }
form { display: flex; flex-direction: row; gap: .4rem; margin: 0 }
input { width: 5rem }
button { border: 1px solid #d3c5ab; background: white }
.refusal { order: 1; width: 100%; text-align: end }
