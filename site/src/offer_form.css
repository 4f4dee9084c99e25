.pair { display: grid; grid-template-columns: repeat(auto-fit, minmax(13rem, 1fr)); gap: 1rem }

.crops { display: grid; grid-template-columns: repeat(7, 1fr); gap: .4rem; --picture-size: min(2.6rem, 8vw) }

.crops label {
  position: relative;
  display: flex;
  justify-content: center;
  width: auto;
  padding: .4rem 0;
  border: 2px solid transparent;
  border-radius: var(--radius);
  cursor: pointer;
}

.crops label:hover, .crops label:has(:checked) { background: var(--crop-tint) }
.crops label:has(:checked) { border-color: var(--primary) }
.crops label:has(:focus-visible) { outline: 2px solid var(--ring); outline-offset: 2px }
