.onward { justify-self: center; padding: 0.6rem 1.4rem; box-shadow: var(--drop); font-size: 1.05rem; }
