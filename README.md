# Which Stars Are These

A server that identifies a photograph's patch of sky from the positions of its stars.
