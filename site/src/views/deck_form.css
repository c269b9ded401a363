.fields { display: flex; flex-wrap: wrap; gap: 0.5rem 0.6rem; align-items: end }
label { gap: 0.15rem; width: 6.9rem; font-size: 0.8rem }
label.wider { width: 14.4rem }
input, select { width: 100%; min-width: 0 }
