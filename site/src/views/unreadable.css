.unreadable { align-items: center; margin: 0; padding: 0.4rem 1rem; border-radius: 0 }
p { margin: 0 }
