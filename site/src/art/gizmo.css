.gadget-icon { flex: none; width: var(--gadget-size, 24px); height: var(--gadget-size, 24px) }
