.spot-number { margin-right: 0.5rem }

.spot-name {
  height: auto;
  min-height: 1.6rem;
  padding: 0.1rem 0.6rem;
  background: none;
  box-shadow: inset 0 0 0 1px var(--border);
  text-align: left;
  white-space: normal;
  overflow-wrap: anywhere;
}

.spot-name[aria-pressed="true"] { background: var(--primary); color: var(--primary-foreground) }
