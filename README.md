# Loading a Test Pile

An HTTP service that takes a crew through a static load test of a foundation pile.
