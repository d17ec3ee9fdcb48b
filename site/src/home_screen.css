.hero {
  display: flex;
  gap: 2rem;
  align-items: center;
  justify-content: space-between;
  padding: clamp(1.25rem, 4vw, 2.75rem);
  margin-bottom: 2rem;
  overflow-wrap: anywhere;
}

.story { max-width: 38rem; font-size: 1.05rem; line-height: 1.5 }
.start { --gap: .9rem; margin-top: .5rem }
