/* It's at the foot of the window, so that no button shifts under the pointer as it comes or goes. */
.unsaved { position: sticky; bottom: 0; z-index: 10; padding: 0.5rem 0.75rem; border-top: 1px solid var(--border); background: var(--background) }
.alert { align-items: center; max-width: 60rem; margin-inline: auto }
.row { flex: 1 }
p { flex: 1 1 16rem; margin: 0 }
