# Fog Bridge Duel

A TCP server on which two navigation students con ships through fog by radar alone.
