.bar-warning { margin-block: 0 1rem; overflow-wrap: anywhere }
