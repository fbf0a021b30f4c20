# Tonight's Games With Friends

An HTTP service that arranges friends' staggered free evenings into game sessions.
