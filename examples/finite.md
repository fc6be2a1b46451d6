# Finite systems
@assume{finite: There are finitely many states.}

@lemma{repeats} Every run repeats a state.
@proof By counting. @qed

# Results
@lemma{fair} Every process gets a turn.
@proof @gap{the scheduler may starve one} @qed

@theorem{live} Every request is answered.
@proof Combine @cite{repeats} with @cite{fair}. @qed

@theorem{clock} An 8-bit clock repeats a state.
@proof It has 256 states, which @satisfies{finite}. Apply @cite{repeats}. @qed
