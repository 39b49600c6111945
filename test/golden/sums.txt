5055d9b409139a47becd859f5b2c37f742129535dc312a272eeb5a18e72ff00f  flat-first.packed
358f8ecb0087ee6f5590c83f4ebee5663ff0c4c86a83aaf2ec960c63f1cb20d9  flat-tuned.packed
191d5209a339f38d9f65eb0d6b602478859ef519c02898cc9e5a948cd75b5e69  solid-tuned.packed
