.train-bar {
  display: flex;
  flex-wrap: wrap;
  align-items: center;
  justify-content: space-between;
  gap: 6px 12px;
  min-height: 44px;
  padding: 6px 14px;
  border-top: 1px solid var(--rule);
}

p { margin: 0; font-size: 13px }
strong { margin-right: 4px; color: var(--car) }
.actions { display: flex; flex-wrap: wrap; gap: 4px }
