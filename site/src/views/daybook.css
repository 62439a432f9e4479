.remark { display: flex; gap: 0.8rem; align-items: center; min-height: 5.6rem; --portrait: 3.4rem }
.remark p { font-size: 1.03rem; font-style: italic; animation: ink 0.6s }

.daybook { max-height: 19.5rem; padding-right: 0.5rem; overflow: auto; scrollbar-width: thin }
.daybook h3 { margin-bottom: 0.2rem; font-size: 1rem; color: var(--ochre) }
.daybook p { margin-bottom: 0.6rem }

@keyframes ink { from { opacity: 0 } }

@media (width >= 1100px) and (width >= 68.75em) and ((height < 900px) or (height < 56.25em)) {
  .remark { min-height: 4.6rem }
  .remark p { font-size: 0.95rem; line-height: 1.2 }
  .daybook { max-height: 16.5rem }
}
