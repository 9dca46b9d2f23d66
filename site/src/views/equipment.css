/* Each row is filled, however many are left for it. */
.offers { display: flex; flex-wrap: wrap; }
.offer { flex: 1 1 min(12rem, 45%); }
