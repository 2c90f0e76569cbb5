.cut { display: grid; grid-template-columns: 2.75rem 1fr; gap: 0.3rem; align-items: center }

.track > span {
  display: block;
  height: 0.5rem;
  border-radius: 2px;
  background: var(--chart-1);
  opacity: 0.35;
}

.taken .track > span { opacity: 1 }
input { vertical-align: middle }
.decided { display: grid; margin-inline: auto }
