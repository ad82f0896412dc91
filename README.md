# Machine drift control charts
A TCP server that collects measurements from test rigs, and keeps control charts of them.
