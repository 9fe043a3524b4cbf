# Signup Funnel Counter

An HTTP service that counts how many people complete ordered steps within a time limit.
