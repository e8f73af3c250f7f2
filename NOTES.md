# Notes

## Open questions
- **Who is a member?** The spec doesn't say. A member is whoever has a token that the operator listed, and every member may fetch every file.
- **Is the data secret?** The spec calls it test data, so nothing is encrypted, not even the token. Across the Internet, put the server behind a VPN or a tunnel.
- **Do checksums count against the bytes saved?** Here they don't. The count is the bytes of the new file that are copied and not sent.

## Rules that must always hold
1. A match on the quick checksum alone never causes a copy.
2. The lengths of all instructions add up to exactly the new file's size, and the bytes saved are those that I wasn't sent.
3. If my final file check fails, the server tries again with different checksums, and then with literal bytes. It never says "done" about a wrong file.
4. My old copy is only ever replaced by a file that passed the final check.
5. When my connection drops, I carry on where I stopped, and don't download the same bytes again.
6. Only members get anything, and only files from the served folder.
