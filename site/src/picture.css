/* The paper is white in the dark too, since that's what the child drew on. */
.picture { display: block; width: 100%; height: auto; border-radius: 8px; background: #fff; outline: 1px solid var(--border) }
path { fill: none; stroke-linecap: round; stroke-linejoin: round }
