body { font: 1.2rem/1.5 sans-serif; max-width: 40rem; margin: 2rem auto; }
