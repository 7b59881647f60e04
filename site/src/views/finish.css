.finish {
  display: flex;
  flex-wrap: wrap;
  gap: .8rem 1.5rem;
  align-items: center;
  justify-content: space-between;
  padding: 1.2rem 1.4rem;
  border: 1px solid #f0b800;
  border-radius: 16px;
  outline: none;
  background: color-mix(in srgb, #ffd43b 22%, var(--panel));
}
h2 { font-family: var(--font-heading); font-size: 1.7rem; font-style: italic }
p { color: inherit; font-size: 1rem }
