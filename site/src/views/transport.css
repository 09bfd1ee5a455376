.transport {
  display: grid;
  align-content: space-between;
}

.time {
  margin: 0;
  font-size: 2.3rem;
  font-weight: 700;
  line-height: 1;
  letter-spacing: -0.02em;
  text-shadow: 0 1px 8px #0008;
}

.buttons { display: flex; gap: 6px }

.play {
  min-width: 88px;
  background: var(--demand);
  border-color: transparent;
  color: #231500;
}

.play:hover:enabled { background: #ffd58f }
