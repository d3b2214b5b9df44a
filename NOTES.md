# Notes

## Open questions
- The spec names no web server. The rules are written for both nginx and Apache.
- The spec doesn't say where a split page should lead. An address can lead to only one page, so a person chooses.
- The spec doesn't say how a doubtful match gets accepted. The reviewer writes the choice in the review sheet, and runs the command again.
- "Still exists" is judged by the saved copy of the new site. An address that the copy lacks is unknown to the command.

## Rules that must always hold
1. Every accepted old address leads to exactly its chosen page.
2. It gets there in one step: the chosen page exists, and isn't redirected itself.
3. An address that still exists is never redirected, whether it's a page or any other file.
4. A weak match goes to review, and no rule redirects it until a person decides.
5. Nothing is dumped on the home page: only an address that was accepted for it leads there.
6. Every old page is on the review sheet, and running the command again loses no decision.
