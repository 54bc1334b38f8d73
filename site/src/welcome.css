.welcome { display: grid; grid-template-columns: repeat(auto-fit, minmax(min(26rem, 100%), 1fr)); min-height: 100dvh }
.form { display: grid; align-items: center; padding: 1.5rem 1rem }

.pitch {
  display: grid;
  align-content: center;
  gap: 1.5rem;
  padding: clamp(1.5rem, 6vw, 5rem);
  padding-bottom: 3rem;
  background:
    repeating-linear-gradient(-45deg, var(--signal) 0 14px, var(--on-signal) 14px 28px) bottom / 100% 14px no-repeat,
    #0f2b4a;
  color: white;
}

h1 { font-size: clamp(2rem, 4vw, 3rem); line-height: 1.1 }
p { max-width: 28rem; margin: 0; font-size: 1.125rem }
