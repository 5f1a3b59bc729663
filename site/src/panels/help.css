.help {
  display: flex;
  flex-wrap: wrap;
  justify-content: space-between;
  gap: 0.5rem;
  margin: 0;
  text-align: center;
}
.help dt { display: flex; justify-content: center; gap: 0.2rem }
.help dd { margin: 0.3rem 0 0; font-size: 0.8rem }
.tip { font-size: 0.8rem }

@media (hover: none) and (pointer: coarse) {
  .help { display: none }
}
