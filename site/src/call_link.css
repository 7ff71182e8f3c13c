/* A gap may be all that parts two numbers, so spaces are kept, and it stays on one line if it can. */
bdi { display: inline-block; white-space: pre-wrap; overflow-wrap: anywhere }
