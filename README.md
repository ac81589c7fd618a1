# Whole Portfolio, Safely Home
Downloads a photographer's whole library from a sharing service. API.md has the service's protocol.
