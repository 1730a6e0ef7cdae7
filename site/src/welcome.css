main { max-width: 74rem; min-height: 100dvh; margin-inline: auto; padding: 2rem var(--margin); gap: 2.5rem; align-content: center; align-items: center }
h1 { padding-bottom: .4rem; border-bottom: 4px solid var(--moving); font-size: 3.2rem; text-transform: uppercase }
