.train-bar {
  display: flex;
  flex-wrap: wrap;
  align-items: center;
  justify-content: space-between;
  gap: 6px 12px;

  /* It has room for both rows of buttons, so that picking up a train doesn't move the diagram. */
  min-height: 78px;
  padding: 6px 14px;
  border-top: 1px solid var(--rule);
}

p { margin: 0; font-size: 13px }
strong { margin-right: 4px; color: var(--car) }
.actions { display: flex; flex-wrap: wrap; gap: 4px }
.day-actions { flex-basis: 100%; min-width: 0 }
.segmented { flex-wrap: wrap; max-width: 100% }

@media (min-width: 700px) {
  .day-actions { justify-content: end }
}
