Proposal dock:

Proposal skip:
  obstacle 1 is outside the floor

All proposals together:
