# Objections in the Margin

A command that gathers marked claims, objections and rebuttals from discussion papers, and shows
which proposals still face an unanswered challenge.
