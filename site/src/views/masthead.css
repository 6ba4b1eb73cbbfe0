.masthead {
  display: flex;
  flex-wrap: wrap;
  align-items: center;
  gap: 4px 14px;
  padding: 8px 26px;
  color: #f6f2e4;
  background: var(--forest);
}

.masthead h1 { margin: 0; font-size: 23px }
.masthead p { margin: 0; color: #bcd2c4 }
.buttons { display: flex; gap: 2px; margin-left: auto }

@media print {
  .masthead, .masthead p { color: black; background: none }
}

@media (max-width: 600px) {
  .masthead { gap: 0; padding: 6px 4px 6px 14px }
  .masthead h1 { font-size: 19px }
  .buttons { gap: 0 }
  .buttons > :global(button:not(.icon)) { padding-inline: 6px }
}
