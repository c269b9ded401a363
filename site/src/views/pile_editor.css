form { display: grid; grid-template-columns: 3fr 2fr auto; gap: 0.6rem; align-items: end }
input { width: 100%; min-width: 0 }
.count { min-width: 2rem; text-align: center; font-weight: 600 }
form button { align-self: end }
