.alert { overflow-wrap: anywhere }
