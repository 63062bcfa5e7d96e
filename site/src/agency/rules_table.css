input { width: 4.5rem }
select { width: 9.5rem }
