.backup { justify-content: center; margin-top: 1.5rem; text-align: center }
