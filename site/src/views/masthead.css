.masthead {
  display: flex;
  flex-wrap: wrap;
  align-items: center;
  gap: 4px 14px;
  padding: 8px 26px;
  color: #f6f2e4;
  background: var(--forest);
}

.masthead h1 { margin: 0; font-size: 23px }
.masthead p { margin: 0; color: #bcd2c4 }
.buttons { display: flex; gap: 2px; margin-left: auto }

@media print {
  .masthead, .masthead p { color: black; background: none }
}
