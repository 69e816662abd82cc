one record
