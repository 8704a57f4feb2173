# Archive Spot Checks

A TCP server that hands legal archives to outside custodians in pieces, quizzes them on random
stretches later, and resends whatever has decayed.
