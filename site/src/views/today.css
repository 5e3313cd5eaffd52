.today { display: flex; flex: 1 1 auto; align-items: center; justify-content: center; gap: 14px; line-height: 1.15; }
small { display: block; color: inherit; font-size: 0.72rem; }
p { max-width: 11rem; overflow-wrap: anywhere; }
p b { white-space: nowrap; }

ol { display: flex; margin: 0; padding: 3px; border-radius: 99px; background: #eddcbd; list-style: none; }
li { display: grid; align-content: center; height: 34px; margin: 0; padding: 0 12px; border-radius: 99px; text-align: center; white-space: nowrap; }
li[aria-current="step"] { background: var(--ink); color: #fff; }

@media (max-width: 1000px) {
  .today { order: 1; flex-basis: 100%; justify-content: space-between; gap: 6px; }
}

@media (max-width: 640px) {
  li { padding: 0 6px; font-size: 0.8rem; }
}

/* On the smallest phones, the day's plan needs a line to itself. */
@media (max-width: 359px) {
  .today { flex-direction: column; }
  p { max-width: none; text-align: center; }
}
