# One Shared Test Plate

An HTTP service that merges rival teams' sealed lists of compounds into one laboratory batch, and
credits each team for the results.
