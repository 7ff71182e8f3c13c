.sign-offs { align-items: baseline }
.sign-offs p { flex: 1; min-width: 0; max-width: none; margin: 0; overflow-wrap: anywhere }
