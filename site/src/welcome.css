.welcome {
  display: grid;
  grid-template-columns: repeat(auto-fit, minmax(min(20rem, 100%), 1fr));
  place-content: center;
  align-items: center;
  gap: 2rem 3rem;
  max-width: 62rem;
  min-height: 100dvh;
  margin-inline: auto;
  padding: 1.5rem;
}
